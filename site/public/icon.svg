<svg xmlns="http://www.w3.org/2000/svg" viewBox="0 0 32 32"><rect x="1" y="1" width="30" height="30" rx="7" fill="#f5c662"/><text x="16" y="24" font-family="Georgia, serif" font-size="24" font-weight="700" text-anchor="middle" fill="#21132b">R</text></svg>
