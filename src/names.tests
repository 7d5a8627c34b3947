import ./fixtures { name, name_list }

test "case, spacing and how an accent was typed don't make another name" {
  typed = each("zoé lee", " ZOÉ LEE ", "Zoé \t Lee", "Zoé\u{a0}Lee", "Zoe\u{301} Lee")
  expect name(typed).matches(name("Zoé Lee"))
}

test "nor does an invisible character" { expect name("Ann\u{200b}").matches(name("Ann")) }

test "other letters do" { expect not name("Ann").is_among(name_list("Anne An Ánn")) }

test "a name is shown as it was typed, with its spaces tidied" {
  expect "{name(" Little  Egret")}" == "Little Egret"
}

test "a name can't be blank, or hold a control character" {
  expect Name.of(each("", " \n", "\u{a0}", "Ann\u{1b}[2J")) is none
}

expect are_distinct(name_list("Ann Bo"))
expect not are_distinct(name_list("Ann Bo ANN"))
