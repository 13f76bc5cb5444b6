.scenery {
  --sky-top: #6cc3f2;
  --sky-bottom: #dff4fd;
  --sun: #ffe680;
  --cloud: white;
  --far: #b5dfc0;
  --near: #97d18a;
  --leaves: #6fb56e;
  --verge: #7fc363;
  --yard: #d6d0c4;
}

.beach { --sky-top: #45b8ee; --far: #6fcbe3; --near: #f6e5b4; --leaves: #58b778; --verge: #f0d795; }
.school { --sky-top: #8fbdf5; --far: #c5d6c4; --near: #c9d68b; --leaves: #eba55a; --verge: #a9c465; }

.quarry {
  --sky-top: #f7ab72;
  --sky-bottom: #ffedcb;
  --sun: #fff6d6;
  --cloud: #ffe9d2;
  --far: #e5b797;
  --near: #d6a47c;
  --leaves: #b98a6a;
  --verge: #c99b68;
}

.mountain { --sky-top: #86b4e0; --far: #a9bfdb; --near: #e6eff8; --leaves: #6aa396; --verge: #f7fbff; }

.dinosaur {
  --sky-top: #2b3577;
  --sky-bottom: #b58cc2;
  --sun: #fff8dd;
  --cloud: #ffffff1f;
  --far: #8571b0;
  --near: #7a659c;
  --leaves: #63528a;
  --verge: #8b7396;
  --yard: #b3abb8;
}

.sky-top { stop-color: var(--sky-top); }
.sky-bottom { stop-color: var(--sky-bottom); }
.sun { fill: var(--sun); }
.cloud { fill: var(--cloud); }
.star, .caps { fill: white; }
.far-hills, .peaks:not(.caps) { fill: var(--far); }
.near-hills { fill: var(--near); }
.leaves { fill: var(--leaves); }
.trunk { fill: #a98665; }
.verge { fill: var(--verge); }
.yard { fill: var(--yard); }
.road { fill: #7b808b; }
.road-line { stroke: #fffc; stroke-width: 70; stroke-dasharray: 1200 1200; }
.tuft { fill: none; stroke: #0002; stroke-width: 50; stroke-linecap: round; }

.star, .peaks, .mountain .far-hills, .dinosaur .cloud { display: none; }
.dinosaur .star, .mountain .peaks { display: inline; }
