fn redirected(variable: Str, value: Str) -> Text? {
  real = RealHomes { collection: ["/ann/dots"], home: "/ann" }
  homes = Homes { throwaway: "/t", real, chosen: Set.of([".tool"]), seeded: Set.of([".tool"]) }
  redirections(Map.of_pairs([(Text(variable), Text(value))]), homes).get(variable)
}

test "the usual variables always point into the throwaway home" (value: Text) {
  expect redirected("HOME", value) == "/t"
  expect redirected(each(usual).0, each(value, "/ann/../x", "/x")) is some(path)
    and names.below("/t", path) is not none
}

test "a folder that the user has moved keeps its place in the home" {
  expect redirected("XDG_CONFIG_HOME", "/ann/cfg") == "/t/cfg"
  expect redirected("XDG_CONFIG_HOME", "/ann/dots/cfg") == "/t/cfg"
  expect redirected("XDG_CONFIG_HOME", "/elsewhere") == "/t/.config"
}

test "a program's own variable follows its settings" {
  expect redirected(each("ZDOTDIR", "GIT_CONFIG_GLOBAL", "INPUTRC"), "/ann/x") == "/t/x"
  expect redirected("TOOL_DIR", "/ann/.tool") == "/t/.tool"
}

test "a variable stays unless it leads to settings in the home" {
  expect redirected(each("RUSTUP_HOME", "PKG_CONFIG_PATH"), "/ann/x") is none
  expect redirected("PWD", "/ann/.tool") is none
  expect redirected("INPUTRC", "/etc/inputrc") is none
}
