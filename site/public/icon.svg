<svg xmlns="http://www.w3.org/2000/svg" viewBox="0 0 2 2"><path d="M0 0h2v2H0z" fill="#74452a"/><path d="M0 0h1v2h1V1H0z" fill="#f2b544"/></svg>
