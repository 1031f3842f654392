<!doctype html>
<html lang="en">
<head>
  <meta charset="utf-8">
  <meta name="viewport" content="width=device-width, initial-scale=1">
  <meta name="description" content="A season at a dhow wharf, drawn by quay position and time, showing which boats were boxed in.">
  <link rel="icon" href="/icon.svg">
  <title>Wharf Mooring History</title>
  %SCRIPTS%
  %STYLES%
</head>
<body></body>
</html>
