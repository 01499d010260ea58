.sample { stroke: currentColor; stroke-width: 19; stroke-linecap: round }
