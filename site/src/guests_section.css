.guest-name { font-weight: 500; text-align: start }
.guest-name + small { display: block }
