import ./samples
import ./scenario { Scenario, Site }
import ./sites { Network }

fn sites_named(names: [Text]) -> Sites {
  sites = names.map(name => Site { ..samples.site(), name })
  Network(Scenario { sites, satellites: [], dishes: [] }).sites
}

fn index_of(names: [Text]) -> NameIndex? {
  NameIndex(sites_named(names), names.map(name => hash(name)))
}

test "each name is found, in any case, and no other is" {
  names = List.filled_by(each(0, 1, 255, 3000), n => "{"Nouméa ".repeat(n % 7)}Bay {n}")
  (sites, index) = (sites_named(names), index_of(names) else panic("they all differ"))
  for at, name in names {
    expect index.find(sites, name, hash(name)) == u32(at)
    expect index.find(sites, unicode.upper(name), hash(unicode.upper(name))) == u32(at)
    expect index.find(sites, "{name}!", hash("{name}!")) is none
  }
}

test "a name that's there twice is noticed, however it's written" {
  twin = each("kea", "KEA", "\u{212a}ea", "Kea\u{a0}", "NOUME\u{301}A")
  expect index_of(["Kea", "Nouméa", "Suva", twin]) is none
}

test "names whose hashes are equal are told apart, up to a point" {
  names = List.filled_by(2000, n => "Bay {n}")
  (sites, hashes) = (sites_named(names), List.filled(2000, u32.max_value()))
  index = NameIndex(sites, hashes[..20]) else panic("they all differ")
  expect index.find(sites, "bay 19", hashes[0]) == 19
    and index.find(sites, "Bay 20", hashes[0]) is none
  expect NameIndex(sites, hashes) is none
}

test "the quick hash of an ASCII name is that of its key" (middle: List<u8>) {
  name = concat(["A", middle.map(byte => byte & 127), "z"])
  expect hash_ascii(concat(["x", name, ",padding"]), 1, name.size + 1)
    == (hash(name.utf8_lossy()), true)
}
