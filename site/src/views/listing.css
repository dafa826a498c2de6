.place { display: grid }
