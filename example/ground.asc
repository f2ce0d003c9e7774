ncols 64
nrows 48
xllcorner 468000
yllcorner 780000
cellsize 30
NODATA_value -9999
19.11 18.90 18.69 18.43 -9999 -9999 -9999 18.51 18.72 18.88 19.07 19.15 19.18 19.19 19.19 19.23 19.21 19.21 19.22 19.19 19.23 19.29 19.35 19.42 19.48 19.48 19.58 19.65 19.69 19.71 19.78 19.78 19.88 19.89 19.87 19.84 19.88 19.84 19.85 19.83 19.78 19.75 19.75 19.73 19.71 19.72 19.77 19.73 19.75 19.84 19.85 19.92 19.97 20.02 20.12 20.10 20.14 20.13 20.15 20.10 20.06 20.05 19.96 19.93
19.07 18.80 18.56 18.36 -9999 -9999 -9999 18.49 18.71 18.94 19.06 19.21 19.26 19.27 19.24 19.25 19.16 19.18 19.24 19.24 19.24 19.32 19.35 19.42 19.44 19.49 19.58 19.62 19.70 19.80 19.80 19.81 19.85 19.88 19.94 19.91 19.89 19.86 19.92 19.85 19.81 19.77 19.75 19.74 19.77 19.72 19.71 19.76 19.76 19.85 19.82 19.91 20.00 20.04 20.15 20.16 20.18 20.20 20.15 20.15 20.08 20.08 20.02 19.94
18.90 18.72 18.49 -9999 -9999 -9999 18.29 18.50 18.80 18.98 19.17 19.21 19.29 19.28 19.28 19.26 19.23 19.19 19.21 19.27 19.30 19.34 19.34 19.42 19.49 19.54 19.62 19.67 19.74 19.80 19.82 19.92 19.95 19.91 20.00 20.01 19.98 19.92 19.97 19.88 19.92 19.87 19.79 19.78 19.79 19.77 19.78 19.79 19.75 19.76 19.88 19.87 20.03 20.06 20.20 20.27 20.32 20.31 20.31 20.20 20.17 20.08 20.05 19.98
18.85 18.65 18.39 -9999 -9999 -9999 18.36 18.56 18.77 19.00 19.19 19.26 19.26 19.33 19.32 19.25 19.27 19.25 19.29 19.26 19.28 19.33 19.41 19.39 19.45 19.55 19.64 19.68 19.73 19.83 19.88 19.87 19.98 19.96 20.00 20.06 20.03 20.05 19.98 20.00 19.91 19.88 19.87 19.83 19.82 19.82 19.79 19.73 19.76 19.81 19.86 19.96 20.04 20.13 20.26 20.41 20.42 20.46 20.45 20.35 20.26 20.16 20.05 20.03
18.77 18.60 18.34 -9999 -9999 -9999 18.33 18.55 18.86 19.04 19.22 19.27 19.31 19.32 19.37 19.31 19.35 19.30 19.32 19.31 19.35 19.33 19.39 19.48 19.47 19.57 19.60 19.66 19.71 19.77 19.90 19.95 20.00 20.05 20.10 20.07 20.12 20.10 20.09 20.08 20.03 20.00 19.90 19.91 19.87 19.85 19.81 19.82 19.78 19.86 19.88 19.99 20.15 20.29 20.40 20.52 20.59 20.63 20.61 20.50 20.34 20.23 20.15 20.03
18.70 18.47 18.27 -9999 -9999 -9999 18.33 18.64 18.88 19.06 19.22 19.39 19.43 19.44 19.41 19.37 19.34 19.35 19.34 19.40 19.41 19.42 19.40 19.45 19.50 19.60 19.59 19.70 19.76 19.81 19.90 19.91 20.00 20.04 20.10 20.14 20.19 20.17 20.14 20.17 20.07 20.07 20.01 19.98 19.93 19.92 19.88 19.85 19.84 19.88 19.95 20.05 20.20 20.36 20.59 20.71 20.76 20.77 20.76 20.59 20.46 20.33 20.22 20.08
18.65 18.46 18.22 -9999 -9999 -9999 18.33 18.59 18.92 19.16 19.28 19.40 19.45 19.48 19.44 19.48 19.48 19.44 19.45 19.45 19.41 19.46 19.48 19.49 19.49 19.58 19.65 19.66 19.74 19.82 19.86 19.89 20.03 20.09 20.22 20.28 20.30 20.35 20.30 20.22 20.21 20.16 20.11 20.07 20.01 19.97 19.93 19.89 19.92 19.90 19.95 20.13 20.28 20.49 20.69 20.83 20.92 20.91 20.89 20.76 20.58 20.37 20.30 20.18
18.63 18.40 18.27 -9999 -9999 -9999 18.38 18.60 18.92 19.14 19.33 19.48 19.53 19.55 19.51 19.51 19.51 19.45 19.46 19.50 19.48 19.50 19.46 19.52 19.55 19.58 19.60 19.63 19.67 19.80 19.87 19.90 20.05 20.13 20.27 20.39 20.41 20.45 20.39 20.35 20.25 20.20 20.16 20.16 20.06 20.07 19.97 20.01 19.93 19.94 20.02 20.20 20.35 20.58 20.76 20.90 21.01 21.03 20.99 20.77 20.60 20.48 20.28 20.24
18.60 18.43 18.24 -9999 -9999 -9999 18.34 18.67 18.91 19.22 19.36 19.47 19.52 19.57 19.57 19.62 19.57 19.53 19.56 19.48 19.48 19.53 19.53 19.52 19.57 19.52 19.62 19.65 19.69 19.76 19.78 19.88 19.99 20.15 20.30 20.43 20.50 20.55 20.53 20.47 20.35 20.30 20.26 20.22 20.20 20.13 20.12 20.05 20.03 20.06 20.13 20.18 20.35 20.60 20.74 20.89 21.00 21.06 20.97 20.84 20.63 20.43 20.32 20.25
18.62 18.41 18.23 -9999 -9999 -9999 18.35 18.62 18.98 19.24 19.41 19.51 19.59 19.64 19.68 19.63 19.65 19.60 19.54 19.56 19.54 19.53 19.53 19.47 19.52 19.56 19.53 19.56 19.61 19.67 19.76 19.84 20.00 20.11 20.29 20.46 20.55 20.62 20.60 20.50 20.45 20.42 20.39 20.34 20.35 20.25 20.22 20.14 20.16 20.12 20.18 20.20 20.37 20.54 20.67 20.88 20.97 20.91 20.91 20.77 20.60 20.45 20.31 20.22
18.65 18.49 18.25 -9999 -9999 -9999 18.41 18.69 18.95 19.23 19.40 19.58 19.68 19.71 19.66 19.68 19.63 19.63 19.64 19.56 19.58 19.57 19.54 19.48 19.54 19.55 19.57 19.51 19.55 19.62 19.71 19.80 19.89 20.09 20.26 20.41 20.51 20.58 20.59 20.52 20.52 20.47 20.46 20.49 20.43 20.39 20.33 20.29 20.20 20.20 20.15 20.27 20.30 20.47 20.59 20.70 20.76 20.77 20.75 20.63 20.52 20.38 20.32 20.23
18.69 18.52 18.31 -9999 -9999 -9999 18.40 18.67 18.98 19.27 19.45 19.58 19.66 19.70 19.71 19.70 19.68 19.67 19.62 19.59 19.58 19.53 19.55 19.52 19.47 19.51 19.47 19.48 19.58 19.54 19.60 19.76 19.81 20.00 20.16 20.28 20.40 20.54 20.53 20.54 20.56 20.59 20.56 20.55 20.59 20.50 20.44 20.36 20.37 20.26 20.25 20.24 20.32 20.35 20.44 20.55 20.55 20.58 20.58 20.50 20.41 20.37 20.27 20.26
18.74 18.53 18.35 18.17 -9999 -9999 -9999 18.62 18.96 19.24 19.48 19.59 19.71 19.77 19.75 19.78 19.69 19.73 19.69 19.66 19.61 19.56 19.51 19.50 19.49 19.46 19.46 19.49 19.46 19.50 19.53 19.68 19.77 19.90 20.01 20.15 20.30 20.43 20.46 20.52 20.57 20.65 20.63 20.71 20.64 20.66 20.61 20.51 20.44 20.32 20.24 20.23 20.22 20.28 20.32 20.38 20.43 20.43 20.41 20.38 20.34 20.28 20.22 20.23
18.83 18.65 18.45 18.26 -9999 -9999 -9999 18.57 18.91 19.17 19.39 19.63 19.73 19.73 19.73 19.78 19.76 19.68 19.69 19.65 19.59 19.52 19.46 19.43 19.43 19.44 19.42 19.39 19.45 19.42 19.51 19.55 19.62 19.75 19.93 20.02 20.14 20.30 20.39 20.50 20.58 20.67 20.75 20.74 20.78 20.71 20.67 20.57 20.54 20.39 20.33 20.27 20.19 20.17 20.18 20.22 20.22 20.20 20.26 20.23 20.23 20.22 20.21 20.23
18.89 18.69 18.51 18.33 -9999 -9999 -9999 18.54 18.87 19.14 19.42 19.56 19.69 19.72 19.77 19.74 19.70 19.70 19.67 19.65 19.56 19.56 19.51 19.42 19.43 19.42 19.41 19.39 19.37 19.41 19.46 19.51 19.56 19.72 19.81 19.90 20.05 20.17 20.32 20.42 20.57 20.65 20.78 20.83 20.81 20.84 20.77 20.66 20.61 20.42 20.34 20.26 20.16 20.14 20.15 20.09 20.12 20.08 20.15 20.15 20.09 20.15 20.14 20.13
18.92 18.79 18.55 18.35 -9999 -9999 -9999 18.48 18.80 19.07 19.32 19.56 19.66 19.74 19.77 19.74 19.71 19.66 19.67 19.63 19.60 19.55 19.47 19.43 19.43 19.33 19.33 19.34 19.35 19.37 19.37 19.45 19.49 19.60 19.69 19.83 19.99 20.11 20.24 20.40 20.55 20.65 20.74 20.83 20.88 20.82 20.82 20.69 20.65 20.47 20.40 20.23 20.18 20.09 20.08 20.06 19.99 19.98 20.04 20.03 20.04 20.07 20.10 20.14
19.00 18.81 18.62 18.44 -9999 -9999 -9999 18.41 18.67 19.01 19.22 19.48 19.57 19.69 19.71 19.74 19.67 19.69 19.67 19.56 19.57 19.49 19.48 19.45 19.33 19.33 19.32 19.34 19.34 19.29 19.32 19.39 19.49 19.58 19.66 19.81 19.94 20.09 20.22 20.34 20.52 20.66 20.78 20.80 20.82 20.85 20.80 20.73 20.60 20.53 20.39 20.26 20.14 20.10 20.00 20.02 19.95 19.99 19.93 19.97 20.02 20.03 20.06 20.13
19.04 18.93 18.69 18.44 18.25 -9999 -9999 -9999 18.59 18.89 19.19 19.39 19.52 19.64 19.69 19.72 19.67 19.66 19.64 19.57 19.53 19.50 19.44 19.43 19.35 19.31 19.31 19.30 19.33 19.33 19.32 19.37 19.44 19.51 19.61 19.71 19.88 20.03 20.17 20.32 20.49 20.57 20.74 20.76 20.80 20.83 20.77 20.71 20.64 20.49 20.39 20.27 20.21 20.05 20.01 19.96 19.90 19.90 19.91 19.92 19.96 19.98 20.01 20.05
19.13 18.96 18.72 18.53 18.29 -9999 -9999 -9999 18.46 18.77 19.07 19.29 19.46 19.60 19.60 19.68 19.64 19.64 19.57 19.53 19.50 19.49 19.42 19.42 19.33 19.34 19.33 19.30 19.31 19.31 19.34 19.31 19.40 19.46 19.56 19.69 19.82 19.92 20.06 20.20 20.40 20.55 20.60 20.69 20.74 20.81 20.71 20.69 20.63 20.47 20.39 20.25 20.17 20.07 19.97 19.97 19.90 19.92 19.88 19.92 19.92 19.89 19.92 20.04
19.18 19.03 18.83 18.55 18.34 -9999 -9999 -9999 18.40 18.64 18.95 19.14 19.36 19.49 19.57 19.63 19.61 19.61 19.59 19.57 19.53 19.48 19.43 19.44 19.36 19.35 19.29 19.33 19.26 19.28 19.30 19.37 19.40 19.43 19.51 19.65 19.74 19.85 19.98 20.17 20.31 20.45 20.51 20.62 20.65 20.70 20.65 20.60 20.55 20.43 20.37 20.22 20.12 20.07 19.96 19.90 19.90 19.85 19.86 19.87 19.89 19.84 19.90 19.93
19.18 19.08 18.84 18.64 18.32 -9999 -9999 -9999 18.25 18.54 18.78 19.05 19.25 19.39 19.50 19.57 19.55 19.58 19.56 19.59 19.52 19.52 19.44 19.46 19.35 19.33 19.34 19.31 19.30 19.31 19.30 19.35 19.36 19.43 19.51 19.56 19.70 19.82 19.97 20.03 20.19 20.29 20.40 20.51 20.59 20.56 20.61 20.57 20.52 20.42 20.28 20.23 20.12 20.01 19.98 19.88 19.88 19.85 19.79 19.77 19.83 19.79 19.81 19.90
19.20 19.06 18.88 18.66 18.36 18.14 -9999 -9999 -9999 18.39 18.67 18.98 19.13 19.32 19.46 19.50 19.58 19.54 19.60 19.57 19.55 19.55 19.48 19.44 19.42 19.41 19.39 19.35 19.35 19.33 19.34 19.30 19.38 19.40 19.44 19.49 19.62 19.69 19.81 19.95 20.05 20.17 20.26 20.37 20.47 20.46 20.46 20.43 20.41 20.36 20.23 20.20 20.04 19.97 19.90 19.89 19.78 19.80 19.74 19.73 19.72 19.79 19.77 19.85
19.25 19.10 18.91 18.68 18.42 18.20 -9999 -9999 -9999 18.27 18.55 18.82 19.04 19.24 19.42 19.46 19.53 19.55 19.54 19.53 19.52 19.55 19.49 19.49 19.47 19.46 19.38 19.38 19.38 19.36 19.33 19.34 19.36 19.39 19.40 19.42 19.49 19.62 19.72 19.81 19.95 20.02 20.14 20.23 20.33 20.39 20.35 20.32 20.31 20.30 20.24 20.09 20.03 19.97 19.93 19.84 19.78 19.79 19.74 19.74 19.73 19.75 19.74 19.77
19.24 19.13 18.97 18.75 18.48 18.20 -9999 -9999 -9999 18.19 18.44 18.74 19.00 19.17 19.35 19.44 19.55 19.57 19.57 19.59 19.62 19.58 19.57 19.53 19.51 19.51 19.43 19.44 19.43 19.41 19.35 19.34 19.36 19.34 19.36 19.36 19.38 19.50 19.53 19.68 19.75 19.91 20.00 20.09 20.16 20.20 20.29 20.25 20.27 20.16 -9999 -9999 -9999 -9999 19.84 19.81 19.78 19.70 19.67 19.64 19.62 19.67 19.68 19.67
19.24 19.12 18.97 18.72 18.46 18.24 -9999 -9999 -9999 18.07 18.31 18.64 18.95 19.15 19.32 19.46 19.53 19.57 19.57 19.65 19.63 19.65 19.60 19.62 19.59 19.52 19.53 19.44 19.45 19.42 19.38 19.30 19.28 19.24 19.28 19.26 19.31 19.33 19.39 19.52 19.63 19.72 19.83 19.95 20.00 20.06 20.15 20.16 20.16 20.13 -9999 -9999 -9999 -9999 19.84 19.76 19.75 19.66 19.63 19.63 19.62 19.64 19.59 19.69
19.22 19.13 18.94 18.76 18.52 18.28 17.98 -9999 -9999 -9999 18.24 18.55 18.89 19.12 19.32 19.46 19.54 19.60 19.65 19.65 19.68 19.71 19.70 19.63 19.62 19.63 19.60 19.51 19.45 19.45 19.35 19.32 19.28 19.18 19.14 19.14 19.10 19.17 19.23 19.29 19.42 19.53 19.64 19.77 19.82 19.91 19.98 20.01 20.08 20.07 -9999 -9999 -9999 -9999 19.83 19.78 19.72 19.62 19.61 19.58 19.59 19.59 19.63 19.60
19.27 19.11 19.02 18.79 18.56 18.30 18.00 -9999 -9999 -9999 18.16 18.51 18.81 19.09 19.32 19.52 19.62 19.69 19.71 19.74 19.77 19.75 19.72 19.75 19.70 19.65 19.66 19.57 19.48 19.44 19.35 19.31 19.22 19.09 19.02 19.02 18.98 18.97 19.02 19.07 19.19 19.32 19.48 19.58 19.69 19.75 19.87 19.93 19.97 19.95 -9999 -9999 -9999 -9999 19.82 19.71 19.72 19.65 19.62 19.55 19.54 19.59 19.56 19.63
19.27 19.15 19.02 18.84 18.61 18.36 18.12 -9999 -9999 -9999 18.13 18.46 18.80 19.16 19.37 19.60 19.76 19.79 19.88 19.84 19.85 19.82 19.79 19.79 19.78 19.73 19.65 19.58 19.51 19.44 19.36 19.21 19.11 19.05 18.92 18.83 18.84 18.77 18.85 18.85 19.02 19.11 19.24 19.37 19.55 19.64 19.75 19.81 19.84 19.88 19.88 19.90 19.88 19.84 19.76 19.71 19.72 19.64 19.61 19.55 19.59 19.56 19.55 19.58
19.22 19.15 19.03 18.87 18.64 18.37 18.17 -9999 -9999 -9999 18.14 18.48 18.84 19.20 19.51 19.69 19.84 19.94 19.99 19.96 19.98 19.93 19.87 19.83 19.79 19.77 19.70 19.65 19.58 19.46 19.37 19.21 19.06 18.98 18.83 18.70 18.64 18.65 18.60 18.72 18.76 18.95 19.07 19.19 19.36 19.50 19.64 19.75 19.82 19.81 19.85 19.87 19.80 19.82 19.74 19.73 19.69 19.65 19.65 19.56 19.56 19.61 19.59 19.62
19.24 19.17 19.09 18.95 18.72 18.43 18.20 -9999 -9999 -9999 18.19 18.56 18.93 19.29 19.57 19.83 19.98 20.08 20.11 20.08 20.11 20.03 19.96 19.94 19.87 19.79 19.76 19.64 19.62 19.48 19.32 19.23 19.04 18.84 18.74 18.56 18.49 18.47 18.47 18.55 18.63 18.72 18.90 19.04 19.25 19.39 19.54 19.60 19.72 19.77 19.77 19.83 19.85 19.81 19.80 19.70 19.71 19.67 19.63 19.64 19.59 19.56 19.61 19.64
19.27 19.23 19.09 19.02 18.82 18.50 18.29 18.11 -9999 -9999 -9999 18.58 18.97 19.34 19.70 20.00 20.14 20.24 20.27 20.23 20.21 20.15 20.02 20.00 19.89 19.86 19.82 19.73 19.58 19.51 19.30 19.18 19.01 18.78 18.63 18.50 18.43 18.30 18.32 18.40 18.44 18.62 18.78 18.96 19.11 19.30 19.41 19.54 19.68 19.70 19.78 19.76 19.83 19.81 19.75 19.79 19.74 19.71 19.64 19.68 19.65 19.62 19.59 19.66
19.29 19.28 19.18 19.03 18.84 18.59 18.36 18.18 -9999 -9999 -9999 18.69 19.04 19.48 19.87 20.12 20.27 20.35 20.41 20.36 20.26 20.17 20.10 20.04 19.96 19.87 19.79 19.72 19.63 19.47 19.32 19.17 18.95 18.80 18.55 18.42 18.32 18.21 18.19 18.27 18.36 18.51 18.69 18.83 19.06 19.24 19.40 19.49 19.58 19.71 19.72 19.75 19.82 19.82 19.81 19.75 19.78 19.72 19.72 19.71 19.67 19.66 19.70 19.69
19.37 19.26 19.24 19.07 18.90 18.70 18.46 18.24 -9999 -9999 -9999 18.69 19.12 19.56 19.90 20.21 20.41 20.44 20.48 20.48 20.39 20.23 20.19 20.10 19.99 19.88 19.81 19.69 19.62 19.45 19.31 19.12 18.97 18.75 18.60 18.44 18.26 18.22 18.20 18.20 18.33 18.40 18.59 18.80 19.00 19.19 19.32 19.48 19.61 19.70 19.72 19.78 19.84 19.83 19.80 19.85 19.80 19.76 19.76 19.71 19.77 19.70 19.68 19.76
19.37 19.36 19.27 19.15 19.02 18.78 18.50 18.32 -9999 -9999 -9999 18.75 19.22 19.61 19.98 20.28 20.47 20.54 20.50 20.51 20.35 20.28 20.15 20.03 19.96 19.89 19.78 19.69 19.62 19.48 19.30 19.14 18.95 18.81 18.63 18.46 18.33 18.22 18.17 18.23 18.28 18.46 18.56 18.77 18.96 19.10 19.31 19.44 19.58 19.66 19.76 19.76 19.81 19.87 19.83 19.86 19.87 19.82 19.82 19.83 19.77 19.77 19.78 19.80
19.43 19.43 19.34 19.19 19.08 18.82 18.55 18.36 -9999 -9999 -9999 18.76 19.20 19.61 20.03 20.23 20.43 20.48 20.50 20.44 20.34 20.22 20.12 20.06 19.99 19.88 19.81 19.69 19.65 19.45 19.35 19.19 19.01 18.86 18.65 18.46 18.33 18.29 18.21 18.27 18.37 18.46 18.65 18.78 18.95 19.10 19.29 19.43 19.58 19.67 19.78 19.81 19.85 19.86 19.93 19.90 19.91 19.92 19.90 19.85 19.87 19.82 19.86 19.86
19.51 19.45 19.38 19.29 19.13 18.86 18.64 18.39 -9999 -9999 -9999 18.78 19.20 19.60 19.97 20.22 20.38 20.47 20.45 20.34 20.30 20.20 20.05 19.97 19.93 19.87 19.74 19.72 19.64 19.50 19.35 19.20 19.04 18.92 18.75 18.56 18.48 18.41 18.34 18.41 18.45 18.51 18.67 18.82 18.97 19.17 19.31 19.49 19.57 19.68 19.80 19.79 19.87 19.96 19.96 19.99 19.93 19.99 19.93 19.92 19.91 19.91 19.91 19.89
19.53 19.48 19.46 19.32 19.19 18.94 18.64 18.43 -9999 -9999 -9999 18.76 19.17 19.50 19.85 20.11 20.21 20.26 20.33 20.26 20.17 20.09 20.01 19.91 19.89 19.83 19.76 19.70 19.57 19.49 19.40 19.29 19.09 19.01 18.86 18.66 18.61 18.54 18.48 18.51 18.54 18.65 18.80 18.90 19.06 19.19 19.36 19.48 19.59 19.70 19.80 19.89 19.90 19.94 19.97 19.99 20.02 19.99 19.99 19.99 19.94 19.95 19.97 19.90
19.56 19.56 19.50 19.41 19.19 18.93 18.71 18.43 -9999 -9999 -9999 18.74 19.11 19.47 19.69 19.97 20.05 20.10 20.08 20.06 19.97 19.93 19.90 19.83 19.76 19.78 19.74 19.67 19.58 19.51 19.40 19.34 19.21 19.09 18.96 18.84 18.75 18.67 18.64 18.63 18.71 18.79 18.92 19.00 19.17 19.23 19.39 19.51 19.63 19.75 19.82 19.90 19.97 20.03 20.00 20.08 20.06 20.09 20.09 20.02 19.99 20.04 19.98 19.98
19.56 19.58 19.52 19.37 19.22 18.95 18.71 18.43 -9999 -9999 -9999 18.74 19.06 19.30 19.56 19.77 19.87 19.93 19.94 19.89 19.84 19.79 19.75 19.74 19.74 19.66 19.69 19.65 19.59 19.55 19.48 19.41 19.25 19.19 19.07 18.97 18.93 18.83 18.84 18.85 18.89 18.89 19.01 19.08 19.24 19.29 19.44 19.59 19.62 19.73 19.85 19.89 20.01 20.01 20.06 20.08 20.11 20.08 20.11 20.10 20.04 20.02 19.98 19.98
19.59 19.59 19.54 19.41 19.19 18.97 18.70 -9999 -9999 -9999 18.44 18.71 18.97 19.27 19.50 19.63 19.67 19.75 19.77 19.76 19.67 19.68 19.64 19.65 19.63 19.66 19.59 19.59 19.61 19.58 19.49 19.48 19.38 19.30 19.17 19.15 19.07 18.98 18.97 18.97 19.06 19.05 19.14 19.19 19.30 19.40 19.46 19.56 19.69 19.75 19.85 19.89 20.00 20.03 20.10 20.14 20.17 20.17 20.15 20.13 20.14 20.07 20.04 19.99
19.60 19.56 19.55 19.41 19.23 18.92 18.64 -9999 -9999 -9999 18.47 18.67 18.91 19.16 19.36 19.44 19.56 19.61 19.59 19.60 19.53 19.52 19.58 19.58 19.54 19.56 19.57 19.60 19.57 19.60 19.56 19.48 19.45 19.41 19.31 19.24 19.22 19.22 19.13 19.15 19.13 19.18 19.28 19.35 19.37 19.45 19.52 19.65 19.71 19.82 19.86 19.94 20.03 20.02 20.08 20.16 20.18 20.19 20.19 20.12 20.10 20.07 20.02 20.02
19.60 19.55 19.53 19.35 19.15 18.89 18.63 -9999 -9999 -9999 18.49 18.70 18.92 19.11 19.23 19.36 19.46 19.43 19.49 19.48 19.47 19.49 19.47 19.52 19.52 19.56 19.52 19.54 19.61 19.56 19.57 19.52 19.56 19.51 19.48 19.43 19.36 19.32 19.29 19.30 19.29 19.35 19.34 19.44 19.47 19.50 19.58 19.64 19.75 19.83 19.87 19.97 19.98 20.06 20.06 20.12 20.16 20.18 20.16 20.17 20.12 20.10 20.02 20.03
19.58 19.56 19.47 19.30 19.12 18.84 18.56 -9999 -9999 -9999 18.47 18.67 18.93 19.05 19.20 19.26 19.36 19.33 19.36 19.32 19.36 19.34 19.41 19.45 19.47 19.50 19.56 19.57 19.55 19.62 19.63 19.62 19.60 19.61 19.53 19.54 19.49 19.46 19.43 19.40 19.45 19.45 19.49 19.53 19.58 19.58 19.62 19.66 19.78 19.83 19.90 19.98 19.97 20.02 20.05 20.09 20.17 20.13 20.14 20.14 20.08 20.10 20.06 19.97
19.52 19.51 19.45 19.25 18.99 18.72 18.47 -9999 -9999 -9999 18.52 18.72 18.89 19.09 19.17 19.22 19.27 19.26 19.23 19.24 19.33 19.35 19.36 19.41 19.44 19.46 19.53 19.56 19.57 19.60 19.68 19.66 19.68 19.63 19.62 19.59 19.60 19.61 19.59 19.56 19.57 19.54 19.57 19.58 19.59 19.60 19.67 19.70 19.79 19.84 19.89 19.91 19.95 19.98 20.03 20.07 20.11 20.09 20.09 20.08 20.10 20.09 20.06 20.02
19.46 19.45 19.34 19.17 18.90 18.64 -9999 -9999 -9999 18.36 18.57 18.76 18.92 19.07 19.20 19.23 19.23 19.23 19.20 19.26 19.23 19.30 19.32 19.38 19.40 19.45 19.49 19.57 19.62 19.65 19.66 19.74 19.70 19.71 19.69 19.72 19.66 19.70 19.63 19.68 19.64 19.62 19.65 19.66 19.62 19.65 19.66 19.69 19.79 19.82 19.83 19.92 19.94 19.99 20.05 20.08 20.04 20.11 20.06 20.07 20.05 20.08 19.99 20.01
19.40 19.34 19.28 19.06 18.82 18.57 -9999 -9999 -9999 18.40 18.59 18.83 19.01 19.11 19.14 19.23 19.18 19.24 19.21 19.24 19.24 19.27 19.32 19.34 19.39 19.48 19.48 19.61 19.61 19.68 19.68 19.71 19.75 19.75 19.81 19.75 19.80 19.77 19.75 19.70 19.68 19.70 19.65 19.68 19.70 19.70 19.66 19.75 19.74 19.75 19.85 19.88 19.92 19.93 20.00 19.97 20.05 20.04 20.08 20.07 20.07 20.03 19.97 20.00
19.33 19.31 19.15 18.99 18.71 18.48 -9999 -9999 -9999 18.44 18.66 18.85 19.06 19.11 19.18 19.18 19.18 19.16 19.19 19.18 19.22 19.22 19.32 19.30 19.37 19.42 19.53 19.58 19.67 19.66 19.74 19.79 19.82 19.84 19.89 19.88 19.88 19.81 19.80 19.81 19.74 19.77 19.71 19.73 19.69 19.70 19.70 19.67 19.72 19.76 19.74 19.85 19.81 19.89 19.93 19.94 19.96 19.96 19.98 20.02 20.00 19.98 19.99 19.91
19.26 19.16 19.02 18.80 18.60 18.39 -9999 -9999 -9999 18.49 18.70 18.95 19.04 19.21 19.24 19.23 19.21 19.18 19.24 19.23 19.25 19.26 19.32 19.36 19.41 19.47 19.55 19.58 19.62 19.74 19.74 19.80 19.89 19.92 19.89 19.91 19.88 19.86 19.90 19.87 19.85 19.81 19.75 19.71 19.71 19.72 19.69 19.66 19.73 19.74 19.74 19.78 19.76 19.80 19.85 19.90 19.89 19.94 19.96 20.00 19.95 19.95 19.95 19.90
