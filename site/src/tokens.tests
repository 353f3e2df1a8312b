test "text is cut into names, calls, labels, numbers and marks, in lower case" {
  expect of("--A:Linear(-.5e1 25%,+2)\u{a0}0.3S") == [
    :label("--a"), :call("linear"), :number(-5.0, ""), :number(25.0, "%"), :mark(','),
    :number(2.0, ""), :mark(')'), :number(0.3, "s"),
  ]
}

test "a name is only a label if its colon follows directly" {
  expect of(`"a": b : "c" :`) == [
    :mark('"'), :label("a"), :name("b"), :mark(':'), :mark('"'), :name("c"), :mark('"'), :mark(':'),
  ]
}

test "a name is a setting's if a colon follows directly, or an equals sign comes next" {
  for text in ["a:", `a":`, "a':", "a=", "a /* b */ =", `a" =`] {
    expect begins_with_setting_name(of(text))
  }

  for text in ["", "a", "a :", `a" :`, "a b =", "a(=", "1 ="] {
    expect not begins_with_setting_name(of(text))
  }
}

test "a comment is left out, but still parts what's on its two sides" {
  text = each("a/* c */b", "a/**/b", "a/*/ c */b", "a // c\nb", "a b /* c", "a b // c")
  expect of(text) == [:name("a"), :name("b")]
  expect of("url(https://a) b").last() == :name("b")
}

test "a longer name is one token" {
  name = each("--ease", ".ease", "$ease", "@ease", "#ease", "ease_2", "easeé", "a.ease", "in-2s")
  expect of(name) == [:name(name)]
}

test "only a number of milliseconds or seconds is a time" {
  expect of("300ms .3s 1e3ms -1s 0.5005s 300 3em 3sec 3%").filter_map(it => it.milliseconds())
    == [300.0, 300.0, 1000.0, -1000.0, 500.5]
  expect of("1e999s")[0].milliseconds() == F64.infinity()
}
