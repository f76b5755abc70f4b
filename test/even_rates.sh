#!/bin/sh
exec sh bench/check_rates.sh even
