<svg xmlns="http://www.w3.org/2000/svg" viewBox="-42 -50 84 84">
  <path d="M-26 0Q-40-22-32-46Q-12-38-5-20H5Q12-38 32-46Q40-22 26 0Z" fill="#a8704f"/>
  <ellipse rx="29" ry="25" fill="#a8704f"/>
  <path d="M-12-3h0M12-3h0" stroke="#1b1020" stroke-width="11" stroke-linecap="round"/>
  <path d="M-9 12l3 9 3-9zM3 12l3 9 3-9z" fill="#fff"/>
</svg>
