<svg xmlns="http://www.w3.org/2000/svg" viewBox="0 0 32 32"><rect width="32" height="32" rx="7" fill="#1f5f9e"/><path d="M16 7v12M10 13h12M10 24h12" stroke="#fff" stroke-width="3" stroke-linecap="round"/></svg>
