.doubt { flex-basis: 100%; text-wrap: balance }

@media print { .doubt { display: none } }
