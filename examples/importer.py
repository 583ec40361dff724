from member import Member


def correct(member: Member, salary):
    member.salary = salary


class Importer:
    def run(self, members: list[Member], rise):
        for m in members:
            m.salary += rise
