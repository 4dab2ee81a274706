<!doctype html>
<html lang="en">
<head>
  <meta charset="utf-8">
  <meta name="viewport" content="width=device-width, initial-scale=1">
  <title>Greener Over the Fence</title>
  <meta name="description" content="A puzzle of gnomes, hedges and envy. Bring peace to the street in as few moves as you can.">
  <link rel="icon" href="/icon.svg">
  %SCRIPTS%
  %STYLES%
</head>
<body></body>
</html>
