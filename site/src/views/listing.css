.place { display: grid }
.wraps { white-space: normal }
