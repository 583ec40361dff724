Member (examples/member.py:4)

  Figure            Kept by           Built on                  And through those
  years_of_service  @cached_property  periods
  benefit           self._benefit     salary, years_of_service  periods

  Method          Changes  At       Must clear                 Forgets
  add_period      periods  line 21  years_of_service, benefit  benefit
  correct_salary  salary   line 25  benefit                    benefit
  give_raise      salary   line 32  benefit                    benefit
  remove_period   periods  line 35  years_of_service, benefit  -

  Paths that forget
    add_period leaves benefit stale:
      line 21  changes periods
      line 22  add_period returns
    correct_salary leaves benefit stale:
      line 25  changes salary
      line 26  `is_final` is false
      line 27  correct_salary returns
    give_raise leaves benefit stale:
      line 30  clears benefit
      line 31  calls benefit, which recalculates benefit
      line 32  changes salary
      line 32  give_raise returns

  Unnecessary clearings
    line 41  rename clears benefit, but changes nothing that it's built on

2 remembered figures in 1 class: 3 methods forget, 1 clearing is unnecessary.
