<svg xmlns="http://www.w3.org/2000/svg" viewBox="0 0 32 32"><rect width="32" height="32" rx="7" fill="#1f4fc4"/><path d="M9 8v16h16z" fill="none" stroke="#ffd84d" stroke-width="3" stroke-linejoin="round"/></svg>
