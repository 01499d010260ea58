.slate { --feathers: #66728f; --wing: #c3cbdb; --head: #48536f; --bars: #2b3147 }
.sooty { --feathers: #464d63; --wing: #8a93ab; --head: #33394e; --bars: #22273a }
.brown { --feathers: #96644f; --wing: #e6cdb9; --head: #7a4a39; --bars: #6b3d2c }
.white { --feathers: #ffffff; --wing: #e4e1e0; --head: #ffffff; --bars: #a9a6ab }

.beak-and-feet { fill: #d3303a }
.tail { fill: #2b3147 }
.feathers { fill: var(--feathers) }
.collar { fill: #248f7e }
.head { fill: var(--head) }
.eye { fill: #1c1c28; stroke: #ffab3d; stroke-width: 1 }
.wing { fill: var(--wing) }
.wing.raised { fill: #fff }
.bars { fill: none; stroke: var(--bars); stroke-width: 1.4 }
