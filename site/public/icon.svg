<svg xmlns="http://www.w3.org/2000/svg" viewBox="-36 -71 72 72">
  <path d="M-16-62h32v4q8 3 8 11v40q0 7-7 7h-34q-7 0-7-7v-40q0-8 8-11z" fill="#8fbccb"/>
  <circle cy="-22" r="16" fill="#ffd23f"/>
  <path d="M-17-69h34l7 15h-48z" fill="#c9453a"/>
</svg>
