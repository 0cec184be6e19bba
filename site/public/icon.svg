<svg xmlns="http://www.w3.org/2000/svg" viewBox="0 0 32 32" stroke="#2e1a47" stroke-width="1.5" stroke-linecap="round">
  <circle cx="24" cy="20" r="7" fill="#8d55d3"/>
  <circle cx="18" cy="18" r="7" fill="#bf98ee"/>
  <circle cx="9" cy="16" r="8" fill="#c3e070"/>
  <path d="M6 14v2M12 14v2M6 8L4 4M12 8l2-4"/>
</svg>
