pub view Stars(won: Int) {
  <span class="stars" role="img" aria-label={won.with_noun("star", "stars")}>
    {"★".repeat(won) + "☆".repeat(3 - won)}
  </span>
}
