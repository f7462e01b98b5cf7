// Small sets of numbers, with a bit for each. These hold the sets of toys and of screens.

pub const capacity = 16

pub type BitSet = u16
pub type Member = u8 where it < capacity

pub fn only(member: Member) -> BitSet { u16(1) << member }
pub fn has(set: BitSet, member: Member) -> Bool { (set >> member) & 1 == 1 }

pub fn with_bit(set: BitSet, member: Member, is_in: Bool) -> BitSet {
  claim every other: Member {
    has(result, other) == if other == member { is_in } else { has(set, other) }
  }

  if is_in { set | only(member) } else { set & ~only(member) }
}
