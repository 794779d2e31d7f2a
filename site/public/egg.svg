<svg xmlns="http://www.w3.org/2000/svg" viewBox="0 0 24 24"><path d="M12 2c4-1 5 3 8 5s3 7 0 10-4 6-9 5-10-4-9-9 3-10 10-11z" fill="#fff" stroke="#33221c"/><circle cx="12" cy="12" r="5" fill="#f7b319"/></svg>
