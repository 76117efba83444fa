<svg xmlns="http://www.w3.org/2000/svg" viewBox="0 0 32 32" stroke-width="1.6" fill-opacity=".35">
  <circle cx="11" cy="19" r="9.5" fill="#3fd0e0" stroke="#3fd0e0"/>
  <circle cx="23" cy="8" r="6.5" fill="#c79bff" stroke="#c79bff"/>
  <circle cx="26" cy="20" r="5" fill="#e6c860" stroke="#e6c860"/>
</svg>
