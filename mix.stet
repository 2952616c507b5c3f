// How common each kind of slip is.

import ./record { Kind }

// How often each kind of slip is made, beside the other kinds that still have a place. A kind whose
// weight is 0 is never made.
pub data Mix {
  neighboring_key: u32 = 30,
  mirrored_key: u32 = 3,
  swapped_hands: u32 = 16,
  wrong_double: u32 = 6,
  late_shift: u32 = 6,
  missed_shift: u32 = 4,
  dropped_key: u32 = 18,
  repeated_key: u32 = 7,
  extra_key: u32 = 10,
  // Any other default would change the results that users have saved.
  swapped_keys: u32 = 0,
}

pub fn Mix.weight(self, kind: Kind) -> u32 {
  match kind {
    :neighboring_key => @neighboring_key
    :mirrored_key => @mirrored_key
    :swapped_hands => @swapped_hands
    :wrong_double => @wrong_double
    :late_shift => @late_shift
    :missed_shift => @missed_shift
    :dropped_key => @dropped_key
    :repeated_key => @repeated_key
    :extra_key => @extra_key
    :swapped_keys => @swapped_keys
  }
}

// Other claims read a mix by `weight`, so they'd be wrong too if it misread one.
pub proof fn weights_are_as_given(mix: Mix) {
  claim mix == Mix {
    neighboring_key: mix.weight(:neighboring_key),
    mirrored_key: mix.weight(:mirrored_key),
    swapped_hands: mix.weight(:swapped_hands),
    wrong_double: mix.weight(:wrong_double),
    late_shift: mix.weight(:late_shift),
    missed_shift: mix.weight(:missed_shift),
    dropped_key: mix.weight(:dropped_key),
    repeated_key: mix.weight(:repeated_key),
    extra_key: mix.weight(:extra_key),
    swapped_keys: mix.weight(:swapped_keys),
  }
}

// Makes just these kinds, equally often.
pub fn Mix.only(kinds: [Kind]) -> Mix {
  claim every kind: Kind {
    result.weight(kind) == if kinds.has(kind) { 1 } else { 0 }
  }

  Mix {
    neighboring_key: one_if(kinds.has(:neighboring_key)),
    mirrored_key: one_if(kinds.has(:mirrored_key)),
    swapped_hands: one_if(kinds.has(:swapped_hands)),
    wrong_double: one_if(kinds.has(:wrong_double)),
    late_shift: one_if(kinds.has(:late_shift)),
    missed_shift: one_if(kinds.has(:missed_shift)),
    dropped_key: one_if(kinds.has(:dropped_key)),
    repeated_key: one_if(kinds.has(:repeated_key)),
    extra_key: one_if(kinds.has(:extra_key)),
    swapped_keys: one_if(kinds.has(:swapped_keys)),
  }
}

fn one_if(is_wanted: Bool) -> u32 {
  if is_wanted { 1 } else { 0 }
}
