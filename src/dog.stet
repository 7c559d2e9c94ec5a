pub table Dog | title: Str | favorite_smell: Str {
  pip         | "Pip"      | "squirrel"
  otis        | "Otis"     | "bacon"
  mabel       | "Mabel"    | "socks"
  ziggy       | "Ziggy"    | "cheese"
  bean        | "Bean"     | "fish"
}
