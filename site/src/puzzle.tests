test "a puzzle's link has its kind, its official and its number, and names only a later edition" {
  (kind, path) = each((Kind.plain, "/meet/judge"), (Kind.bargain, "/bargain/judge"))
  (shuffle, query) = each(
    (none, ""),
    (some(Shuffle { number: 7, edition: :first }), "?deal=7"),
    (some(Shuffle { number: 7, edition: :second }), "?deal=7&edition=second"),
  )
  expect "{Puzzle { official: :judge, kind, shuffle }.link()}" == "{path}{query}"
}
