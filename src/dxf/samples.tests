// Helpers that write DXF for the tests. They take each line as a word, as in "0 LINE 10 5".

pub fn lines_of(words: Str) -> Text { words.words().map(word => "{word}\n").join("") }

pub fn section(name: Str, words: Str) -> Text { "0 SECTION 2 {name} {words} 0 ENDSEC " }

// The first entity is on line 6, and any other sections come last.
pub fn file_of(entities: Str, sections: Str = "") -> Text {
  lines_of("{section("ENTITIES", entities)} {sections} 0 EOF")
}

pub fn units(code: Str) -> Text { section("HEADER", "9 $LUNITS 70 2 9 $INSUNITS 70 {code}") }

// Layer Off is off, Ice is frozen, and Locked is only locked.
pub const layers = section(
  "TABLES",
  "0 TABLE 2 LAYER 0 LAYER 2 Off 62 -7 0 LAYER 2 Ice 70 5 0 LAYER 2 Locked 70 6 62 7 0 ENDTAB",
)
