.subject { display: grid; overflow-wrap: anywhere; }
