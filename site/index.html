<!doctype html>
<html lang="en">
<head>
  <meta charset="utf-8">
  <meta name="viewport" content="width=device-width, initial-scale=1">
  <title>Will the Bass Fit</title>
  <meta name="description" content="Pick the smallest cab that will take an awkward instrument, and find out how optimistic a packer you are.">
  <meta name="theme-color" content="#171923">
  <link rel="icon" href="./icon.svg">
  %SCRIPTS%
  %STYLES%
</head>
<body></body>
</html>
