.desk { --gap: 2rem; }
