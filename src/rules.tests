const unlisted = Marks {}
const ending = Marks { is_ending: true }
const wildcard = Marks { has_wildcard: true }
const exception = Marks { is_exception: true }

test ending_parts {
  [unlisted, unlisted]                     => 1
  [ending, ending, unlisted]               => 2
  [ending, unlisted, ending, unlisted]     => 3
  [unlisted, wildcard]                     => 1
  [unlisted, wildcard, unlisted, unlisted] => 3
  [wildcard, exception, unlisted]          => 1
  [wildcard, exception, ending]            => 1
  [wildcard, exception, exception]         => 2
}
