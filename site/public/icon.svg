<svg xmlns="http://www.w3.org/2000/svg" viewBox="0 0 32 32"><path d="M5 31V13a11 11 0 0 1 22 0v18z" fill="#44624a"/><path d="M11 14h10M11 19h10M11 24h3" stroke="#f4f0e4" stroke-width="2.4" stroke-linecap="round"/><path d="M18.5 24H21" stroke="#f0a830" stroke-width="2.4" stroke-linecap="round"/></svg>
