<svg xmlns="http://www.w3.org/2000/svg" viewBox="-10 -10 20 20" fill="#e2608f">
  <path d="M0 0C-4.6-3-4.4-8-1.4-9.6L0-8.2 1.4-9.6C4.4-8 4.6-3 0 0Z" transform="rotate(0)"/>
  <path d="M0 0C-4.6-3-4.4-8-1.4-9.6L0-8.2 1.4-9.6C4.4-8 4.6-3 0 0Z" transform="rotate(72)"/>
  <path d="M0 0C-4.6-3-4.4-8-1.4-9.6L0-8.2 1.4-9.6C4.4-8 4.6-3 0 0Z" transform="rotate(144)"/>
  <path d="M0 0C-4.6-3-4.4-8-1.4-9.6L0-8.2 1.4-9.6C4.4-8 4.6-3 0 0Z" transform="rotate(216)"/>
  <path d="M0 0C-4.6-3-4.4-8-1.4-9.6L0-8.2 1.4-9.6C4.4-8 4.6-3 0 0Z" transform="rotate(288)"/>
  <circle r="1.7" fill="#ffe08a"/>
</svg>
