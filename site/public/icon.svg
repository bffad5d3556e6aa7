<svg xmlns="http://www.w3.org/2000/svg" viewBox="-1700 -1600 3400 3400">
  <polygon fill="#ec5f87" points="0,0 0,-1000 951,-1309 951,-309"/>
  <polygon fill="#f0a71d" points="0,0 951,-309 1539,500 588,809"/>
  <polygon fill="#3fb37c" points="0,0 588,809 0,1618 -588,809"/>
  <polygon fill="#3ba0e6" points="0,0 -588,809 -1539,500 -951,-309"/>
  <polygon fill="#9a70e6" points="0,0 -951,-309 -951,-1309 0,-1000"/>
</svg>
