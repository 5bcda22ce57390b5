<svg xmlns="http://www.w3.org/2000/svg" viewBox="0 0 60 60" stroke="#33261f" stroke-width="3" stroke-linejoin="round" stroke-linecap="round">
  <path d="M18 18q-5-6 0-13M30 17q-5-6 0-13M42 18q-5-6 0-13" fill="none" stroke="#8fc743"/>
  <path d="M3 31q1 20 17 22v3h20v-3q16-2 17-22z" fill="#fffaf0"/>
  <ellipse cx="30" cy="31" rx="27" ry="7" fill="#8fc743"/>
</svg>
