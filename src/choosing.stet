// How a rule picks the member that leads a phrase.

// What a rule can see of a phrase's member.
pub data Member { kinds: List<Text>, roles: List<Text> }

// `N`, `:predicate` or `N:predicate`.
pub data Pattern { kind: Text? = none, role: Text? = none }

// Which member to take when several match. With `only`, that's a tie.
pub type Pick = only | first | last

pub data Choice { pick: Pick, pattern: Pattern }
pub type Outcome = leader(Size) | tie(choice: Size) | no_match

pub fn Pattern.matches(self, member: Member) -> Bool {
  claim result
    == ((if @kind is some(kind) { member.kinds.has(kind) } else { true })
      and (if @role is some(role) { member.roles.has(role) } else { true }))

  if @kind is some(kind) and not member.kinds.has(kind) { return false }
  if @role is some(role) and not member.roles.has(role) { return false }
  true
}

spec fn is_used(choices: [Choice], members: [Member], used: Int) -> Bool {
  0 <= used < choices.size
    and (any member in members { choices[used].pattern.matches(member) })
    and every earlier in 0..used {
      every member in members { not choices[earlier].pattern.matches(member) }
    }
}

spec fn selects(choice: Choice, members: [Member], leader: Int) -> Bool {
  0 <= leader < members.size
    and choice.pattern.matches(members[leader])
    and every other in 0..members.size {
      if choice.pattern.matches(members[other]) {
        match choice.pick {
          :only => other == leader
          :first => other >= leader
          :last => other <= leader
        }
      }
    }
}

// The first choice that matches any member decides. A tie doesn't fall through to a later choice,
// since the teacher prefers either of the tied members to that.
pub fn choose(choices: [Choice], members: [Member]) -> Outcome {
  claim (result is :no_match) == every choice in choices {
    every member in members { not choice.pattern.matches(member) }
  }

  claim if result is :leader(leader) {
    any used in 0..choices.size {
      is_used(choices, members, used) and selects(choices[used], members, leader)
    }
  }

  claim if result is :tie(used) {
    is_used(choices, members, used)
      and every leader in 0..members.size { not selects(choices[used], members, leader) }
  }

  for at, choice in choices {
    first = members.find_where(member => choice.pattern.matches(member)) else continue
    last = members.find_last_where(member => choice.pattern.matches(member)) else never
    return match choice.pick {
      :first => :leader(first)
      :last => :leader(last)
      :only => if first == last { :leader(first) } else { :tie(at) }
    }
  }

  :no_match
}

pub fn Choice.text(self) -> Text {
  pick = if @pick == :only { "" } else { "{@pick.name} " }
  role = if @pattern.role is some(name) { ":{name}" } else { "" }
  "{pick}{@pattern.kind else ""}{role}"
}
