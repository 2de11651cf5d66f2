// A brass weight, which is drawn larger the more votes it stands for.
pub view BrassWeight(votes: Int) {
  live scale = 0.7 + 0.015 * F64(min(votes, 20))

  <svg viewBox="-20 -44 40 45" role="img" aria-label={votes.with_noun("vote", "votes")}>
    <g transform="scale({@scale})">
      <circle cy="-36" r="5.5" fill="none" stroke="#b5852a" stroke-width="3.5"/>
      <path d="M-13-31h26l6 31h-38z" fill="#e2b653" stroke="#8f6516" stroke-linejoin="round"/>
      <path d="M-12-30h4l-4 29h-6z" fill="#fff6"/>
      <path d="M12-30h-3l4 29h5z" fill="#0002"/>
    </g>
    <text
      y={6.0 - 14.0 * @scale}
      fill="#2c2016"
      font-size="18"
      font-weight="700"
      text-anchor="middle"
    >
      "{votes}"
    </text>
  </svg>
}
