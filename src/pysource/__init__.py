"""Reads Python source with ast, and describes it in the types of outline.stet."""
