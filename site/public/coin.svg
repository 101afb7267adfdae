<svg xmlns="http://www.w3.org/2000/svg" viewBox="-16 -16 32 32">
  <circle r="15" fill="#e9bd5c" stroke="#9a6d1f" stroke-width="2"/>
  <path d="M-2 -8V8L-10 0ZM2 -8V8L10 0Z" fill="#5c3f0e"/>
</svg>
