// What the input means, one address at a time. The claims about counts, owners and rules rest on
// this, so it shares nothing with the code that they judge.
import ./counts { Column }
import ./ranges { Kind, Policy, Range }
import ./runs { Run, is_layer, value_at }

// What an address counts for, straight from the lines of input.
pub spec fn true_count(all: [Range], policy: Policy, address: Int, column: Column) -> Int {
  is_allowed = match policy {
    :all_matches => covering(all, :allow, address) > 0
    :first_match => decision(all, address) == Kind.allow
  }

  is_denied = match policy {
    :all_matches => covering(all, :deny, address) > 0
    :first_match => decision(all, address) == Kind.deny
  }

  match column {
    :open => Int(is_allowed and not is_denied)
    :blocked => Int(is_denied and not is_allowed)
    :conflict => Int(is_allowed and is_denied)
    :unruled => Int(covering(all, :zone, address) > 0 and not is_allowed and not is_denied)
    :alerts => covering(all, :alert, address)
  }
}

pub spec fn covering(all: [Range], kind: Kind, address: Int) -> Int {
  all.count(range => range.kind == kind and range.span.has(address))
}

// The index of the first allow or deny line that covers an address.
pub spec fn first_rule(all: [Range], address: Int) -> Int? {
  all.find_where(range => (range.kind is :allow | :deny) and range.span.has(address))
}

// What a firewall that reads its rules in order does with an address.
pub spec fn decision(all: [Range], address: Int) -> Kind? {
  index = try first_rule(all, address)
  all[index].kind
}

// Whether a layer gives every address of IPv4 to the first rule that covers it, or else to none.
pub spec fn are_deciders(runs: [Run<u32>], all: [Range]) -> Bool {
  is_layer(runs) and every address: Int {
    if value_at(runs, address) is some(index) {
      first_rule(all, address) == Int(index)
    } else {
      first_rule(all, address) is none
    }
  }
}

// Whether this is the smallest of the named ranges that cover the address, and then the first.
pub spec fn is_owner(all: [Range], index: Int, address: Int) -> Bool {
  require 0 <= index < all.size

  all[index].span.has(address) and every other_index, other in all {
    if other.name is not none and other.span.has(address) {
      all[index].span.size() < other.span.size()
        or (all[index].span.size() == other.span.size() and index <= other_index)
    }
  }
}
