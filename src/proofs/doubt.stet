// Why merging two lists of effects gives each reading its combined effect.
part of doubt

spec fn all_precede(done: [Effect], rest: [Effect]) -> Bool {
  rest.size == 0 or every effect in done { effect.reading < rest[0].reading }
}

spec fn is_merged(effects: [Effect], left: [Effect], right: [Effect], is_subtracted: Bool) -> Bool {
  opaque

  every reading: Size {
    identical(effect_in(effects, reading), joint_effect(left, right, reading, is_subtracted))
  }
}

// Readings that only the left side has are copied as they are.
proof fn keeps_ours(
  effects: [Effect],
  left: [Effect],
  right: [Effect],
  is_subtracted: Bool,
  ours: [Effect],
) {
  require is_merged(effects, left, right, is_subtracted)
  require every theirs in right {
    every effect in ours { effect.reading != theirs.reading }
  }

  claim is_merged(effects + ours, left + ours, right, is_subtracted)

  if ours.size > 0 {
    keeps_ours(effects, left, right, is_subtracted, ours[..ours.size - 1])
  }
}

// A reading on the right is joined with `ours`, if the left has it too, to give at most one effect.
proof fn takes_theirs(
  effects: [Effect],
  left: [Effect],
  right: [Effect],
  is_subtracted: Bool,
  ours: [Effect],
  theirs: Effect,
  joined: [Effect],
) {
  require is_merged(effects, left, right, is_subtracted)
  require every earlier in left + right + effects { earlier.reading != theirs.reading }
  require ours.size <= 1, joined.size <= 1
  require every effect in ours + joined { effect.reading == theirs.reading }
  require identical(
    effect_in(joined, theirs.reading),
    joint_effect(ours, [theirs], theirs.reading, is_subtracted),
  )

  claim is_merged(effects + joined, left + ours, right + [theirs], is_subtracted)
}

proof fn cancels_itself(doubt: Doubt) {
  claim every reading: Size {
    joint_effect(doubt.effects, doubt.effects, reading, is_subtracted: true) == 0.0
  }

  claim can_merge(doubt, doubt, is_subtracted: true)
}
