fn churn_of(name: Str, first: [Text] = [], second: [Text] = []) -> Churn? {
  Classifier(Set.of(first), Set.of(second)).churn(name, is_seeded: false)
}

test "caches, logs and histories are known by name" {
  expect churn_of(
    each(".cache/a/b", ".local/state/a", ".config/a/GPUCache/0", "a.log", ".sh_history")
  ) == :cache
  expect folder_of(".cache/a/cache/b", []) == ".cache"
  expect folder_of(".state/a/cache/b", [".state"]) == ".state"
}

test "a file of settings isn't churn for having a name like a cache's" {
  expect churn_of(each(".config/ccache/ccache.conf", ".config/a/cache.toml", ".login")) is none
}

test "a name like those that both idle runs made up is churn" {
  first: List<Text> = [".a/rc", ".a/2027-01-07_99.json", ".a/run.kQ3xZp/state"]
  second: List<Text> = [".a/rc", ".a/2027-01-07_100.json", ".a/run.bbTmWe/state"]
  expect churn_of(each(".a/2027-02-01_5.json", ".a/run.0Aaaaa/state"), first, second) == :made_up
  expect churn_of(each(".a/rc", ".a/theme.json", ".b/2027-02-01_5.json"), first, second) is none
  expect Classifier(Set.of(first), Set.of(second)).churn(".a/2020-01-01_1.json", is_seeded: true)
    is none
}

test "a file that only one idle run got round to makes no pattern" {
  expect churn_of(".a/profile.json", [".a/x.json", ".a/plugins.json"], [".a/x.json"]) is none
}
