<svg xmlns="http://www.w3.org/2000/svg" viewBox="-25 -25 50 50" stroke="#3a2e3a" stroke-width="2.5" stroke-linecap="round">
  <circle r="22" fill="#4fc23a"/>
  <path d="M-8 0h0M8 0h0" stroke="#fff" stroke-width="12"/>
  <path d="M-5 0h0M11 0h0" stroke-width="6"/>
  <path d="M-14-10l11 4M14-10l-11 4M-6 14q6-6 12 0" fill="none"/>
</svg>
