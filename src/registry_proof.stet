// The lemmas that show why the way back is the reverse of the way out, whatever is preferred.

part of registry

// Both directions agree on whether to pass through the preferred system, and on each side of it.
pub proof fn chain_reverses(registry: Registry, from: System, to: System) {
  claim if registry.chain(from, to) returns out and registry.chain(to, from) returns back {
    back == out.reversed()
  }

  usual_chain_reverses(registry, from, to)
  if registry.preferred is some(via) {
    both_ways_pass(registry, from, via, to)
    usual_chain_reverses(registry, from, via)
    usual_chain_reverses(registry, via, to)
    if registry.chain(from, to) returns out and registry.chain(to, from) returns back {
      // If they do pass through it, the two sides swap places, and each is reversed.
      if via != from and via != to and out.has(via) {
        prove every i in 0..back.size { back[i] == out[out.size - 1 - i] }
      }
    }
  }
}

proof fn usual_chain_reverses(registry: Registry, from: System, to: System) {
  claim if registry.usual_chain(from, to) is some(out)
      and registry.usual_chain(to, from) is some(back) {
    back == out.reversed()
  }
}

// Each direction's chain, reversed, is one that the other could have taken.
proof fn both_ways_pass(registry: Registry, from: System, via: System, to: System) {
  require identical(registry.preferred, some(via))

  claim if registry.chain(from, to) returns out and registry.chain(to, from) returns back {
    out.has(via) == back.has(via)
  }

  if registry.chain(from, to) returns out and registry.chain(to, from) returns back {
    reverse_is_a_chain(registry, out, from, to)
    reverse_is_a_chain(registry, back, to, from)
    prove back.reversed().has(via) == back.has(via)
  }
}

proof fn reverse_is_a_chain(registry: Registry, chain: [System], from: System, to: System) {
  require registry.is_chain(chain, from, to)

  claim registry.is_chain(chain.reversed(), to, from)

  prove every i in 1..chain.size { registry.has_shift(chain[i], chain[i - 1]) }
}
