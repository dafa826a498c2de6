<svg xmlns="http://www.w3.org/2000/svg" viewBox="0 0 32 32"><rect width="32" height="32" rx="7" fill="#0d1422"/><path d="M9 27V13a7 7 0 0 1 14 0v14z" fill="#f6b754"/><circle cx="19.500" cy="19" r="1.300" fill="#0d1422"/></svg>
