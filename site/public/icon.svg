<svg xmlns="http://www.w3.org/2000/svg" viewBox="0 0 32 32"><rect width="32" height="32" rx="4" fill="#f6f0e1"/><path d="M9 14V8q0-3 3-3h8q3 0 3 3v6M8 24v4m16-4v4M7 24h18v-5a3 3 0 1 0-3-3v3H10v-3a3 3 0 1 0-3 3z" fill="none" stroke="#a8321f" stroke-width="2" stroke-linejoin="round"/></svg>
