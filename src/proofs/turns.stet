// Proves that each lane's postings are sorted into their turns, with none lost or repeated.
part of lanes

spec data Turn { value: Int, credit: Int }

spec fn turns_in(settings: [Setting], k: Int) -> List<Turn> {
  require 0 <= k < width

  settings.map(setting => Turn { value: setting.value[k], credit: setting.credit[k] })
}

spec fn are_sorted(turns: [Turn]) -> Bool {
  every j in 0..turns.size {
    every i in 0..j { turns[i].value <= turns[j].value }
  }
}

// They're the same turns, and only the one at `at` may still have to go earlier.
spec fn is_sinking(turns: [Turn], at: Int, dealt: [Turn]) -> Bool {
  is_permutation(turns, dealt) and every j in 0..turns.size {
    every i in 0..j { j == at or turns[i].value <= turns[j].value }
  }
}

spec fn are_sinking(settings: [Setting], at: Int, dealt: [Setting]) -> Bool {
  opaque

  settings.size == dealt.size
    and every k in 0..width { is_sinking(turns_in(settings, k), at, turns_in(dealt, k)) }
}

spec fn are_sorted_from(settings: [Setting], dealt: [Setting]) -> Bool {
  opaque

  settings.size == dealt.size and every k in 0..width {
    are_sorted(turns_in(settings, k)) and is_permutation(turns_in(settings, k), turns_in(dealt, k))
  }
}

proof fn sinking_begins(settings: [Setting], dealt: [Setting], next: Setting) {
  require are_sorted_from(settings, dealt)
  claim are_sinking(settings + [next], settings.size, dealt + [next])

  prove every k in 0..width {
    is_sinking(turns_in(settings + [next], k), settings.size, turns_in(dealt + [next], k))
  } by {
    prove turns_in(settings + [next], k) == turns_in(settings, k) + turns_in([next], k)
  }
}

spec fn are_in_order_of(
  k: Int,
  sooner: Setting,
  later: Setting,
  first: Setting,
  second: Setting,
) -> Bool {
  require 0 <= k < width

  swaps = first.value[k] > second.value[k]
  sooner.value[k] == min(first.value[k], second.value[k])
    and later.value[k] == max(first.value[k], second.value[k])
    and sooner.credit[k] == (if swaps { second.credit[k] } else { first.credit[k] })
    and later.credit[k] == (if swaps { first.credit[k] } else { second.credit[k] })
}

proof fn one_sinks(turns: [Turn], next: [Turn], at: Int, dealt: [Turn]) {
  require 0 < at < turns.size, is_sinking(turns, at, dealt)
  require next
    == if turns[at - 1].value > turns[at].value {
      turns.with_item_at(at - 1, turns[at]).with_item_at(at, turns[at - 1])
    } else {
      turns
    }

  claim is_sinking(next, at - 1, dealt)
}

proof fn all_sink(settings: [Setting], next: [Setting], at: Int, dealt: [Setting]) {
  require 0 < at < settings.size, are_sinking(settings, at, dealt), next.size == settings.size
  require every i in 0..next.size { i == at - 1 or i == at or next[i] == settings[i] }
  require every k in 0..width {
    are_in_order_of(k, next[at - 1], next[at], settings[at - 1], settings[at])
  }

  claim are_sinking(next, at - 1, dealt)

  prove every k in 0..width { is_sinking(turns_in(next, k), at - 1, turns_in(dealt, k)) } by {
    one_sinks(turns_in(settings, k), turns_in(next, k), at, turns_in(dealt, k))
  }
}

proof fn sinking_ends(settings: [Setting], at: Int, dealt: [Setting]) {
  require 0 <= at < settings.size, are_sinking(settings, at, dealt)
  require at == 0 or every k in 0..width { settings[at - 1].value[k] <= settings[at].value[k] }
  claim are_sorted_from(settings, dealt)

  unfold are_sinking(settings, at, dealt)
}
