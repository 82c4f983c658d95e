<svg xmlns="http://www.w3.org/2000/svg" viewBox="-16 -16 32 32">
  <circle r="16" fill="#131433"/>
  <path fill="#ffcf5c" d="M-3 5C-14 -4 -8 -12 0 -12S14 -4 3 5ZM-3 7h6v5h-6Z"/>
</svg>
