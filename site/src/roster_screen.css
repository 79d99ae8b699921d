.roster { --seal-size: 1rem }
.row-link + small { display: block }
