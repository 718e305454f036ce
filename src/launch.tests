import system { FakeEnv }

with Env = FakeEnv.new()

// The value that a program gets, if we inherited this one.
fn given(variable: Str, value: Str) -> Text {
  Env.vars[variable] = value
  real = environment.RealHomes { collection: ["/ann"], home: "/ann" }
  homes = Homes { throwaway: "/t", real, chosen: Set.of([".tool"]), seeded: Set.of([".tool"]) }
  program = Program(system.any_setting("tool"), homes)
  set = program.variables.filter(each => each.name == system.any_setting(variable))
  expect set.size <= 1
  set.first()?.value else value
}

table Place | path: Str {
  seeded    | "/ann/.tool"
  inside    | "/ann/.tool/new"
  unseeded  | "/ann/other"
  elsewhere | "/etc/tool"
  empty     | ""
}

test "each path of a list is moved as it would be alone, so none leads to a seeded original" (
  places: List<Place>,
) {
  variable = each("KUBECONFIG", "TOOL_PATH")
  paths = given(variable, places.map(place => place.path).join(":"))
  expect not paths.contains("/ann/.tool")
  expect paths == places.map(place => given(variable, place.path)).join(":")
}

test "some variables stay, even if their paths were seeded" {
  variable = each("PATH", "PKG_CONFIG_PATH", "XDG_RUNTIME_DIR")
  value = each("/ann/.tool", "/ann/.tool:/usr", "/ann/.tool/new")
  expect given(variable, value) == value
  expect given("BACKUP", "host:/ann/.tool") == "host:/ann/.tool"
}

test "a home variable is never taken for a list" {
  expect given(each("HOME", "XDG_CONFIG_HOME"), "/ann/.tool:/etc") is "/t" | "/t/.config"
}
