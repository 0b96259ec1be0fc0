import ../rules/post { most_stars }

pub view Stars(earned: Int) {
  <span class="stars" role="img" aria-label="{earned} of {most_stars} stars">
    {"★".repeat(earned) + "☆".repeat(most_stars - earned)}
  </span>
}
