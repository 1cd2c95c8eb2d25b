<svg xmlns="http://www.w3.org/2000/svg" viewBox="0 0 32 32"><rect width="32" height="32" rx="8" fill="#0f6b73"/><path d="M13 16V7m8 9 3-6M13 21l-6-4" fill="none" stroke="#f6cf8f" stroke-width="3.6" stroke-linecap="round"/><rect x="11.2" y="13" width="11.6" height="13" rx="4" fill="#f6cf8f"/></svg>
