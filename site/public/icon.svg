<svg xmlns="http://www.w3.org/2000/svg" viewBox="0 0 32 32"><rect width="32" height="32" rx="7" fill="#5b47e0"/><path d="M5 25c6 0 5-18 10-18 3 0 3 6 6 6 2 0 2-2 6-2" fill="none" stroke="#fff" stroke-width="3" stroke-linecap="round"/></svg>
