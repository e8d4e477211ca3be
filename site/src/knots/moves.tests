fn cord(code: Str) -> Diagram { Diagram.parse(code) else panic("{code} isn't a diagram") }

fn lap(first: Int, second: Int, is_same_way: Bool = false) -> Lap {
  Lap { first, second, is_first_over: true, is_same_way }
}

test "a curl can be added anywhere along the cord" {
  expect apply(cord(""), :add_curl(Curl { at: 0, is_over: true })) == cord("Aa")
  expect apply(cord("AbCaBc"), :add_curl(Curl { at: 2, is_over: false })) == cord("AbxXCaBc")
  expect apply(cord("Aa"), :add_curl(Curl { at: 3, is_over: true })) is none
}

test "only a curl can be removed" {
  expect apply(cord("AxXa"), :remove_curl(Curl { at: 1, is_over: false })) == cord("Aa")
  expect apply(cord("AxXa"), :remove_curl(Curl { at: 0, is_over: true })) is none
}

test "an overlap lays one strand across another and back" {
  expect apply(cord("Aa"), :overlap(lap(0, 3))) == cord("XYAyxa")
  expect apply(cord("Aa"), :overlap(lap(0, 3, is_same_way: true))) == cord("XYAxya")
}

test "strands that are hooked together can't be separated" {
  expect apply(cord("ABCabc"), :separate(lap(0, 3, is_same_way: true))) == cord("Cc")
  expect apply(cord("AbCaBc"), :separate(lap(0, 3, is_same_way: true))) is none
}

test "a strand slides past a crossing, unless the three are interlocked" {
  triangle = Triangle { first: 0, second: 2, third: 4 }
  expect apply(cord("ABCabc"), :slide(triangle)) == cord("BAaCcb")
  expect apply(cord("AbCaBc"), :slide(triangle)) is none
  expect apply(cord("ABabCc"), :slide(triangle)) is none
}
