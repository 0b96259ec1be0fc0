<svg xmlns="http://www.w3.org/2000/svg" viewBox="0 0 32 32">
  <path d="M0 0h32v32H0Z" fill="#215e6e"/>
  <path d="M2 2h28v28H2Z" fill="#fffcf2" stroke="#215e6e" stroke-width="3.5" stroke-dasharray="0 7" stroke-linecap="round"/>
  <path d="M6 6h20v20H6Z" fill="#c9d98f"/>
  <path d="M16 8l7 13h-6v3h-2v-3H9Z" fill="#2f6b4f"/>
</svg>
