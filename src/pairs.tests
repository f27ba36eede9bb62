test Pair.parse {
  "3:1"       => Pair { to: 3, from: 1 }
  "65535:any" => Pair { to: 65_535, from: none }
  "0:065535"  => Pair { to: 0, from: 65_535 }
}

test "a pair in any other form isn't read" {
  for text in ["", "3", "3:", ":1", "3:1:2", "any:1", "3:ANY", "+3:1", "3:-0", "3: 1", "3.0:1"] {
    expect Pair.parse(text) is none
  }

  for text in ["65536:1", "1:65536", "1:18446744073709551617"] { expect Pair.parse(text) is none }
}

fn pairing(pairs: Str) -> Pairing {
  Pairing.new("limb", pairs.words().map(pair => Pair.parse(pair) else panic("it's valid")))
}

fn sources_of(pairs: Str, own: [Part]) -> Text {
  pairing(pairs).sources(own).map(set => "{set.members}") else "any"
}

test sources_of {
  "", [3]              => "[3]"
  "4:1", [3]           => "[3]"
  "3:1", [3]           => "[1]"
  "3:2 3:1 3:2", [3]   => "[1, 2]"
  "3:1 4:1", [3, 4, 5] => "[1, 5]"
  "3:1 3:any 3:2", [3] => "any"
  "4:any", [3, 4]      => "any"
}

fn mismatch_with(pairs: Str) -> Mismatch? {
  pairing(pairs).mismatch(PartSet.of([1, 2]), PartSet.of([1, 3]))
}

test mismatch_with {
  "3:2"       => none
  "3:any"     => none
  ""          => :unpaired(3)
  "1:2"       => :unpaired(3)
  "3:2 2:2"   => :no_simplified_part(2)
  "3:2 2:any" => :no_simplified_part(2)
  "3:any 3:3" => :no_original_part(3)
}
