<svg xmlns="http://www.w3.org/2000/svg" viewBox="-15 -16 32 32">
  <rect x="-15" y="-16" width="32" height="32" rx="6" fill="#a81c22"/>
  <path fill="#f0bd45" d="M-10 7 L-9 -1 H3 Q10 0 12 7Z M-7 -1 Q-9 -8 -2 -8 Q5 -8 4 -1 H2 Q2 -6 -2 -6 Q-6 -6 -5 -1Z"/>
</svg>
