fn excluding(patterns: [Str]) -> Exclusions {
  Exclusions(patterns.map(text => Pattern.read(text) else panic("{text} isn't a pattern")))
}

fn is_left_out(name: Str) -> Bool { excluding(["vendor", ".min.js"]).has_name(name) }

test is_left_out {
  "vendor"       => true
  "Vendor"       => false
  "my-vendor"    => false
  "my.vendor"    => false
  "vendor.js"    => false
  "a.min.js"     => true
  "a.b.min.js"   => true
  ".min.js"      => true
  "min.js"       => false
  "admin.js"     => false
  "a.min.js.map" => false
}

fn is_path_left_out(path: Str) -> Bool { excluding(["vendor", ".gen"]).has_path(path) }

test is_path_left_out {
  "vendor"        => true
  "vendor/"       => true
  "/a//vendor///" => true
  "../a.gen/"     => true
  "vendor/ours"   => false
  "a.gen/b"       => false
  "vendor/."      => false
  "vendor/.."     => false
  "a/my-vendor"   => false
  "/"             => false
}

test "an odd name can be a pattern" {
  name = each("...", "-", "#a#", "a b", "a?", "[a]", "a\\b", "é")
  expect excluding([name]).has_name(name)
  expect not excluding([name]).has_name("a")
}
