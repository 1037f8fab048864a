fn masked(title: [u8]) -> Text {
  Template.of(split(title), word => not looks_like_data(word)).text()
}

test "numbers, addresses and quoted words become variables" {
  expect masked("advice: talking call=17 [3 waiting]") == "advice: talking call=* [* waiting]"
  expect masked("from +254-700-123456 via sip:amina@example.org") == "from * via sip: *"
  expect masked(`asked "maize"`) == "asked *"
  expect masked("call ٤٢") == "call *"
}

test "a counter keeps its template however it's written" {
  expect masked("sent [{each("7", "   7", "1,000", "12:30:01", "1 000", "2001:db8::1")}]")
    == "sent [*]"
}

test "padding and the NULs between arguments are only spacing" {
  expect masked("worker\0--pool\0a\0\0\0   ") == "worker --pool a"
  expect masked("\0\0") == "(empty title)"
}

test "each mark separates words, and so does any space" {
  mark = each(":;,=|#()[]\{}<>".bytes)
  expect split(['a', mark, 'b']) == [:word("a"), :mark(mark), :word("b")]
  expect split(['a', each(' ', '\t', '\n', '\r', 0), 'b']) == [:word("a"), :word("b")]
}

test "a terminal's escapes and broken text are never fixed" {
  expect masked("a \u{1b}c b \u{202e}x") == "a * b *"
  expect masked(['a', ' ', 0xff, 'x']) == "a *"
}

test "a capital suggests a name only in the middle of a phrase" {
  expect looks_like_name(each("Amina", "d'Souza", "Émile"), :word("to"))
  expect looks_like_name("Amina", :mark(each('=', '(', ',')))
  expect not looks_like_name("Waiting", each(none, some(Part.mark(':'))))
  expect not looks_like_name(each("idle", "SELECT"), :word("db"))
}

test "a template's text splits into the same template" (title: List<u8>) {
  template = Template.of(split(title), word => not looks_like_data(word))
  if not template.parts.is_empty() {
    expect Template.of(split(template.text()), word => word != "*") == template
  }
}
