<svg xmlns="http://www.w3.org/2000/svg" viewBox="0 0 30 22" preserveAspectRatio="none"><path fill-rule="evenodd" d="M2 1h26l-1 13h3v2H0v-2h3zM9 3v10h1V3zm5.5 0v10h1V3zM20 3v10h1V3z"/><circle cx="8.5" cy="19" r="2.6"/><circle cx="21.5" cy="19" r="2.6"/></svg>
