<svg xmlns="http://www.w3.org/2000/svg" viewBox="0 0 32 32">
  <path d="M1 19 8.5 7h15L31 19l-7.5 12h-15z" fill="#2f76a8"/>
  <path d="M1 14 8.5 2h15L31 14l-7.5 12h-15z" fill="#dff2fc"/>
  <path d="M10.5 20V8l5.5 8 5.5-8v12" fill="none" stroke="#10294a" stroke-width="3" stroke-linejoin="round"/>
</svg>
