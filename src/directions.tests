import unicode { Script }

const right_to_left: List<Script> = [
  :adlam,
  :arabic,
  :avestan,
  :chorasmian,
  :cypriot,
  :elymaic,
  :garay,
  :hanifi_rohingya,
  :hatran,
  :hebrew,
  :imperial_aramaic,
  :inscriptional_pahlavi,
  :inscriptional_parthian,
  :kharoshthi,
  :lydian,
  :mandaic,
  :manichaean,
  :mende_kikakui,
  :meroitic_cursive,
  :meroitic_hieroglyphs,
  :nabataean,
  :nko,
  :old_hungarian,
  :old_north_arabian,
  :old_sogdian,
  :old_south_arabian,
  :old_turkic,
  :old_uyghur,
  :palmyrene,
  :phoenician,
  :psalter_pahlavi,
  :samaritan,
  :sidetic,
  :sogdian,
  :syriac,
  :thaana,
  :yezidi,
]

test "each character of a right-to-left script gets marks, and none of another script does" {
  for code in u32(0)..0x20000 {
    char = Char.of(code) else continue
    script = unicode.script(char)
    if script is :common | :inherited | :unknown { continue }
    expect has_right_to_left("a{char}") == right_to_left.has(script)
  }
}

// These belong to no one script.
test marked {
  ""          => ""
  "-1.5 €…"   => "-1.5 €…"
  "\u{feff}1" => "\u{feff}1"
  "e\u{301}"  => "e\u{301}"
  "\u{61f}"   => "\u{200e}\u{61f}\u{200e}"
  "\u{640}"   => "\u{200e}\u{640}\u{200e}"
  "\u{1ec71}" => "\u{200e}\u{1ec71}\u{200e}"
}
