<svg xmlns="http://www.w3.org/2000/svg" viewBox="0 0 32 32">
  <path d="M16 2l14 9v19H2V11z" fill="#ffd596" stroke="#b5533a" stroke-width="3" stroke-linejoin="round"/>
  <path d="M13 11h6v7h6v7H8v-7h5z" fill="#33203f"/>
</svg>
