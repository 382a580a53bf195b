<!doctype html>
<html lang="en">
<head>
  <meta charset="utf-8">
  <meta name="viewport" content="width=device-width, initial-scale=1">
  <title>Words Knit the Cut</title>
  <meta name="description" content="Heal a gash through rows of knitted words. Bridge the broken halves with as few letters as you can.">
  <meta name="theme-color" content="#18141b">
  <link rel="icon" href="/icon.svg" type="image/svg+xml">
  %SCRIPTS%
  %STYLES%
</head>
<body></body>
</html>
